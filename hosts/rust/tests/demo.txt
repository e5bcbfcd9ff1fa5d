The card is approved: Authorized
    -> Reserve([0, 1, 2, 3])
Everything is in stock: Reserved([0, 1, 2, 3])
    -> Ship([0, 1, 2, 3])
The customer cancels a mug and the teapot: CancelRequested([2, 3])
    -> Recall([2, 3])
A parcel leaves with two of the mugs: Shipped([0, 2])
    -> Charge(Payment { id: 0, units: [0, 2], cents: 2546, tax: 193, shipping_fee: 599 })
Its scan is reported twice: Shipped([0, 2])
The warehouse stops the teapot: RecallSucceeded([3])
    -> ReleaseStock([3])
It was too late for the mug: RecallFailed([2])
That mug is back before its charge has cleared: Returned([2])
The charge clears: PaymentSucceeded(0)
    -> Refund(Payment { id: 1, units: [2], cents: 949, tax: 72, shipping_fee: 0 })
The refund clears: PaymentSucceeded(1)
The last mug leaves: Shipped([1])
    -> Charge(Payment { id: 2, units: [1], cents: 950, tax: 73, shipping_fee: 0 })
Its charge clears: PaymentSucceeded(2)
    -> ReleaseHold(2449)

unit  price  discount  tax  charged  refunded  status
   0   1000       123   73      950         0  Shipped
   1   1000       123   73      950         0  Shipped
   2   1000       123   72      949       949  Returned
   3   2500       231  180        0         0  Canceled

Summary {
    subtotal: 5500,
    discounts: 600,
    tax: 446,
    shipping_fee: 599,
    total: 5945,
    charged: 3496,
    refunded: 949,
    released: 2449,
    shipping_charge: Succeeded(
        0,
    ),
    shipping_refund: Unasked,
}
