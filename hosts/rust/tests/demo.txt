The card is approved: Authorized
    -> Reserve([0, 1, 2, 3])
Everything is in stock: Reserved([0, 1, 2, 3])
    -> Ship([0, 1, 2, 3])
The customer cancels a mug and the teapot: CancelRequested([2, 3])
    -> Recall([2, 3])
A parcel leaves with two of the mugs: Shipped([0, 2])
    -> Charge(Payment { id: 0, units: [0, 2], cents: 1818, tax: 0, shipping_fee: 0 })
Its scan is reported twice: Shipped([0, 2])
The warehouse stops the teapot: RecallSucceeded([3])
    -> ReleaseStock([3])
It was too late for the mug: RecallFailed([2])
That mug is back before its charge has cleared: Returned([2])
The charge clears: PaymentSucceeded(0)
    -> Refund(Payment { id: 1, units: [2], cents: 909, tax: 0, shipping_fee: 0 })
The refund clears: PaymentSucceeded(1)
The last mug leaves: Shipped([1])
    -> Charge(Payment { id: 2, units: [1], cents: 909, tax: 0, shipping_fee: 0 })
Its charge clears: PaymentSucceeded(2)
    -> ReleaseHold(2273)

unit  price  discount  charged  refunded  status
   0   1000        91      909         0  Shipped
   1   1000        91      909         0  Shipped
   2   1000        91      909       909  Returned
   3   2500       227        0         0  Canceled
