// Descriptions of data shapes, each of which stands for the set of values that it allows.

pub module
