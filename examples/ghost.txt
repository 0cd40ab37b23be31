# Tokyo misses a deletion, and later has a vote on that clause.
add indemnity The client bears all losses.
down tokyo
delete indemnity
up tokyo
down london
show
lookup indemnity
