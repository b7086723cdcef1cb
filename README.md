# Offline Library Editions

An HTTP service that assembles and releases reading collections for donated computers.
