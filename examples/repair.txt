# Tokyo misses a new wording, a retirement and an addition, and is then brought up to date.
add fee Pay in 30 days.
add indemnity The client bears all losses.
add venue The courts of England.
down tokyo
add fee Pay in 14 days.
delete indemnity
add notice Either side may give notice.
up tokyo
down london
compare tokyo
repair tokyo
show
lookup indemnity
repair tokyo
