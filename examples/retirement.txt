# Tokyo misses the retirement of a clause, and is outvoted by a gap.
add arbitration Disputes go to arbitration.
add indemnity The client bears all losses.
add notice Either side may give 30 days' notice.
down tokyo
delete indemnity
up tokyo
down london
show
lookup indemnity
list

# Deleting a neighbor sweeps Tokyo's leftover entry away.
delete notice
show
