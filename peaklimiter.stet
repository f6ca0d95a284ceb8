// Keeps the use in each billing window under a cap, by pausing and resuming flexible loads.

pub module
