# ID Map Write Validator

An HTTP service that approves the uid_map and gid_map of each new user namespace on a container
host. So far, an operator can log in and add hosts.
