// A map for message headers.

pub module
