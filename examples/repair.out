> add fee Pay in 30 days.
v1 (add fee) is complete: london and tokyo confirmed the entry
> add indemnity The client bears all losses.
v2 (add indemnity) is complete: london and paris confirmed the entry
> add venue The courts of England.
v3 (add venue) is complete: london and tokyo confirmed the entry
> down tokyo
> add fee Pay in 14 days.
v4 (add fee) is complete: london and paris confirmed the entry
> delete indemnity
v5 (delete indemnity) is complete: london and paris confirmed a gap from fee to venue
the votes before it wrote:
                   london    paris     tokyo
  fee        live  entry v4  entry v4  -
  indemnity  live  entry v2  entry v2  -
  venue      live  entry v3  entry v3  -
> add notice Either side may give notice.
v6 (add notice) is complete: london and paris confirmed the entry
> up tokyo
> down london
> compare tokyo
tokyo is behind v6: 1 missing, 1 outdated, 1 retired
                       tokyo     majority
  fee        outdated  entry v1  entry v4
  indemnity  retired   entry v2  gap v5
  notice     missing   gap v0    entry v6
> repair tokyo
tokyo is behind v6: 1 missing, 1 outdated, 1 retired
                       tokyo     majority
  fee        outdated  entry v1  entry v4
  indemnity  retired   entry v2  gap v5
  notice     missing   gap v0    entry v6
tokyo is repaired to v6
> show
  london  down  (v0) fee:v4 (v5) notice:v6 (v5) venue:v3 (v0)
  paris   up    (v0) fee:v4 (v5) notice:v6 (v5) venue:v3 (v0)
  tokyo   up    (v0) fee:v4 (v5) notice:v6 (v5) venue:v3 (v0)
> lookup indemnity
indemnity is absent at v5
                     london  paris   tokyo
  indemnity  absent  -       gap v5  gap v5
> repair tokyo
tokyo is up to date at v6

messages: 110 delivered, 0 repeated, 21 lost, 0 still held
