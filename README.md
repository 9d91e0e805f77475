# Wyckoff Position Service

An HTTP service that closes a crystal's generators into its space group, and works out the group's
Wyckoff orbits.
