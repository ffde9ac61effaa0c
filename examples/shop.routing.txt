╭publisher╮                ┌router───┐                       ╔queue═════╗
│ shop    ├─ *.*.* ───────►│ orders  ├─ order.*.paid ───────►║ billing  ║
│         ├─ order.* ─────►│         ├╌ (fallback) ╌╌╌╌╌╌╌┐  ╚══════════╝
╰─────────╯             ┌─►│         ├─ order.eu.* ─────┐ ╎
                        │  │         ├─ *.eu.paid ────┐ │ ╎
                        │  └─────────┘                │ │ ╎
                      ┌╌│╌╌╌╌╌╌╌╌╌╌╌╌╌╌╌╌╌╌╌╌╌╌╌╌╌╌╌╌╌│╌│╌┘
                      ╎ │                             │ │    ╔queue═════╗
                      ╎ │                             │ └───►║ europe   ║
                      ╎ │                             └─────►║          ║
                      ╎ │                                    ╚══════════╝
                      ╎ └─────────────────────────────┐
                      ╎    ┌router───┐                │      ╔queue═════╗
                      └╌╌╌►│ retry   ├─ refund.*.* ───┘ ┌╌╌╌►║ unsorted ║
                           │         ├╌ (fallback) ╌╌╌╌╌┘    ╚══════════╝
                           └─────────┘

A * stands for exactly one word. A dashed arrow is followed only when no solid
arrow from its box matches. Lines that cross don't join.

Expected deliveries

Publisher  Topic          Outcome     Copies   Where
─────────  ─────          ───────     ──────   ─────
shop       order.us.paid  delivered   1        billing
shop       order.eu.paid  delivered   1        billing
shop       order.eu.paid  duplicated  2        europe
shop       order.eu       delivered   1        unsorted
shop       refund.eu.due  in a loop   endless  orders → retry → orders
shop       login          dropped     1        shop

5 samples: 3 delivered, 1 duplicated, 1 dropped, 1 in a loop

What each queue gets

Queue     Topic          Publisher  Copies
─────     ─────          ─────────  ──────
billing   order.us.paid  shop       1
billing   order.eu.paid  shop       1
europe    order.eu.paid  shop       2
unsorted  order.eu       shop       1
