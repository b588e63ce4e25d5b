// Each account has a name of its own.
