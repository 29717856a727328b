// Converts prose between regional spellings, from word families that the caller supplies.

pub module
