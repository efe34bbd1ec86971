// Descriptions of data shapes, each of which stands for the set of values that it allows.

pub module

import ./core/values

pub type Key = values.Key

pub type Value = values.Value
