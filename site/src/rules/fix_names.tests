import ./examples { Example }

expect in_words([9, 10, 11], :distance) == "9 to 11 pt"
expect in_words([26, 27], :angle) == "26 to 27°"
expect in_words([1, 2, 4, 6, 7], :distance) == "1 to 2, 4, and 6 to 7 pt"
expect in_words([399, 400, 401], :apart) == "399 to 400 pt and no limit"
expect in_words([400, 401], :wait) == "400 to 401 ms"

const gallery = Example.gallery.trial.scene

expect describe(:threshold(3, :apart, 401), gallery)
  == "Photo double tap’s “Farthest apart” to no limit"

expect describe(:together(3, 5, false), gallery)
  == "Photo double tap and Pager scroll stop running together"
