// The host side of a request ring that's shared with an untrusted guest.

pub module
