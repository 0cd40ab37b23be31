# A deletion reaches one office, and has to wait for a second.
add indemnity The client bears all losses.
slow tokyo
read-only paris
delete indemnity
add notice Either side may give 30 days' notice.
show

# Without a majority there's no answer.
down paris
lookup indemnity

# Tokyo gets the messages that were held back, and the deletion completes.
up tokyo
down london
up paris
lookup indemnity
