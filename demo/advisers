# These are for the demo. Real tokens have to be random.
pat 0 demo-token-for-pat
