# The reader needs only the standard library.
