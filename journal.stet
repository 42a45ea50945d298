// An audit journal whose files never grow past a set size.

pub module

must be proved
