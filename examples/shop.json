{
  "boxes": [
    {
      "name": "shop",
      "kind": "publisher",
      "column": 0,
      "row": 0,
      "samples": [
        "order.us.paid",
        "order.eu.paid",
        "order.eu",
        "refund.eu.due",
        "login"
      ]
    },
    {
      "name": "orders",
      "kind": "router",
      "column": 1,
      "row": 0
    },
    {
      "name": "billing",
      "kind": "queue",
      "column": 2,
      "row": 0
    },
    {
      "name": "europe",
      "kind": "queue",
      "column": 2,
      "row": 1
    },
    {
      "name": "unsorted",
      "kind": "queue",
      "column": 2,
      "row": 2
    },
    {
      "name": "retry",
      "kind": "router",
      "column": 1,
      "row": 2
    }
  ],
  "arrows": [
    {
      "from": "shop",
      "to": "orders",
      "label": "*.*.*"
    },
    {
      "from": "shop",
      "to": "orders",
      "label": "order.*"
    },
    {
      "from": "orders",
      "to": "billing",
      "label": "order.*.paid"
    },
    {
      "from": "orders",
      "to": "europe",
      "label": "order.eu.*"
    },
    {
      "from": "orders",
      "to": "europe",
      "label": "*.eu.paid"
    },
    {
      "from": "orders",
      "to": "retry",
      "label": "(fallback)"
    },
    {
      "from": "retry",
      "to": "orders",
      "label": "refund.*.*"
    },
    {
      "from": "retry",
      "to": "unsorted",
      "label": "(fallback)"
    }
  ]
}
