> add indemnity The client bears all losses.
v1 (add indemnity) is complete: london and tokyo confirmed the entry
> slow tokyo
> read-only paris
> delete indemnity
v2 (delete indemnity) is in progress: london confirmed a gap from the start to the end
> add notice Either side may give 30 days' notice.
refused: v2 (delete indemnity) is still in progress
> show
  london  up         (v2)
  paris   read-only  (v0) indemnity:v1 (v0)
  tokyo   slow       (v0) indemnity:v1 (v0)
> down paris
v2 (delete indemnity) is in progress: london confirmed a gap from the start to the end
> lookup indemnity
no answer: london replied, which isn't a majority of 3
> up tokyo
v2 (delete indemnity) is complete: london and tokyo confirmed a gap from the start to the end
the votes before it wrote:
                   london    paris     tokyo
  (start)          gap v0    gap v0    -
  indemnity  live  entry v1  entry v1  -
  (end)            gap v0    gap v0    -
> down london
> up paris
> lookup indemnity
indemnity is absent at v2
                     london  paris     tokyo
  indemnity  absent  -       entry v1  gap v2

messages: 36 delivered, 0 repeated, 6 lost, 0 still held
