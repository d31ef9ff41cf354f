// Traces claims to their independent origins.

pub module
