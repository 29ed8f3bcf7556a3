# guestring
The host side of a shared request ring. It checks a virtual machine's linked buffer descriptors, and gives device code a reader and a writer over the buffers that they name.
