> add indemnity The client bears all losses.
v1 (add indemnity) is complete: london and tokyo confirmed the entry
> down tokyo
> delete indemnity
v2 (delete indemnity) is complete: london and paris confirmed a gap from the start to the end
the votes before it wrote:
                   london    paris     tokyo
  (start)          gap v0    gap v0    -
  indemnity  live  entry v1  entry v1  -
  (end)            gap v0    gap v0    -
> up tokyo
> down london
> show
  london  down  (v2)
  paris   up    (v2)
  tokyo   up    (v0) indemnity:v1 (v0)
> lookup indemnity
indemnity is absent at v2
                     london  paris   tokyo
  indemnity  absent  -       gap v2  entry v1

messages: 26 delivered, 0 repeated, 5 lost, 0 still held
