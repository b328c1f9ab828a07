# Timed Privilege Broker

An HTTP service on Postgres that grants temporary administrator roles after a peer's approval.
