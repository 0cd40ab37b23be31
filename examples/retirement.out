> add arbitration Disputes go to arbitration.
v1 (add arbitration) is complete: london and tokyo confirmed the entry
> add indemnity The client bears all losses.
v2 (add indemnity) is complete: london and paris confirmed the entry
> add notice Either side may give 30 days' notice.
v3 (add notice) is complete: london and tokyo confirmed the entry
> down tokyo
> delete indemnity
v4 (delete indemnity) is complete: london and paris confirmed a gap from arbitration to notice
the votes before it wrote:
                     london    paris     tokyo
  arbitration  live  entry v1  entry v1  -
  indemnity    live  entry v2  entry v2  -
  notice       live  entry v3  entry v3  -
> up tokyo
> down london
> show
  london  down  (v0) arbitration:v1 (v4) notice:v3 (v0)
  paris   up    (v0) arbitration:v1 (v4) notice:v3 (v0)
  tokyo   up    (v0) arbitration:v1 (v0) indemnity:v2 (v0) notice:v3 (v0)
> lookup indemnity
indemnity is absent at v4
                     london  paris   tokyo
  indemnity  absent  -       gap v4  entry v2
> list
2 clauses: arbitration notice
                       london  paris     tokyo
  arbitration  live    -       entry v1  entry v1
  indemnity    absent  -       gap v4    entry v2
  notice       live    -       entry v3  entry v3
  (end)                -       gap v0    gap v0
> delete notice
v5 (delete notice) is complete: paris and tokyo confirmed a gap from arbitration to the end
the votes before it wrote:
                       london  paris     tokyo
  arbitration  live    -       entry v1  entry v1
  indemnity    absent  -       gap v4    entry v2
  notice       live    -       entry v3  entry v3
  (end)                -       gap v0    gap v0
> show
  london  down  (v0) arbitration:v1 (v4) notice:v3 (v0)
  paris   up    (v0) arbitration:v1 (v5)
  tokyo   up    (v0) arbitration:v1 (v5)

messages: 74 delivered, 0 repeated, 14 lost, 0 still held
