import ./replay { Trial }

// A trial to look at in place of one's own, or to save as a test case under its title.
pub data Preview { title: Text, trial: Trial }
