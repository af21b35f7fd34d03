# These are for trying the server out. Make real ones from 16 random bytes each.
# Name, role (1 for a balance, 2 for a technician) and token
B1001 1 example-token-of-B1001
B1002 1 example-token-of-B1002
ann 2 example-token-of-ann
