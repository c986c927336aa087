import ./replay { Trial }

// A trial to look at in place of one's own, or to save as a test case under its title.
// `origin` is the trial that was nudged to give it, if one was.
pub data Preview { title: Text, trial: Trial, origin: Trial? = none }
