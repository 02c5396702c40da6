// Whole receipts, with their payments and refunds. tests/ has a file for each other topic.
import ./src/sale { Payment, Price }
import ./src/samples { groceries, item, sale_of }
import ./tests/printed { paper }

test "a receipt on 58 mm paper" {
  expect paper(lines(groceries(), 32)) == """
      Corner Shop <wide>
              12 Mill Lane
         2027-01-06 14:05 #4711
    --------------------------------
    Milk                      1.29 A
    Eggs  2 x 3.10            6.20 A
    Bananas  0.752 kg x 1.99  1.50 A
      Member 10%             -0.15
    宇治抹茶入り玄米茶ティーバッグ
                              4.80 A
    Stainless steel vacuum flask
    with two cups            24.99 B
      Coupon                 -5.00
    --------------------------------
    Subtotal                 33.63
    Spring sale              -3.00
    TOTAL     30.63 <wide>
    Voucher                  10.00
    Cash                     25.00
    Change                    4.37
    --------------------------------
    Rate        Net    Tax   Gross
    A 7%      11.61   0.81   12.42
    B 19%     15.30   2.91   18.21
    All       26.91   3.72   30.63
    --------------------------------
               Thank you!
    """

  expect total(groceries()) == 30.63
}

test "added tax comes before the total, and what isn't paid is still due" {
  payments: List<Payment> = [Payment { name: "Card", amount: 10 }]
  sale = Sale { ..sale_of([item("Tea", 10)]), taxation: :added, payments }
  expect paper(lines(sale, 18)) == """
    Tea        10.00 A
    ------------------
    Subtotal   10.00
    Tax         0.70
    TOTAL      10.70 <bold>
    Card       10.00
    Still due   0.70
    ------------------
    A 7%
      Net      10.00
      Tax       0.70
      Gross    10.70
    All
      Net      10.00
      Tax       0.70
      Gross    10.70
    """
}

test "a plain sale that's paid exactly has no subtotal and no change" {
  sale = Sale { ..sale_of([item("Tea", 2)]), payments: [Payment { name: "Card", amount: 2 }] }
  expect paper(lines(sale, 12)[..5]) == """
    Tea   2.00 A
    ------------
    TOTAL 2.00 <bold>
    Card  2.00
    ------------
    """
}

test "payments that don't fit in 64 bits are refused" {
  payments = List.filled(2, Payment { name: "Gold", amount: Price.units(Int.max_value()) })
  expect lines(Sale { ..groceries(), payments }, 48) fails :too_large
}

test "refunds follow the payments as negative amounts, and count against them" {
  payments: List<Payment> = [Payment { name: "Card", amount: 10 }]
  refunds: List<Payment> = [
    Payment { name: "Cash", amount: 5 },
    Payment { name: "None", amount: 0 },
  ]
  expect paper(lines(Sale { ..sale_of([item("Tea", 2)]), payments, refunds }, 16)[3..7]) == """
    Card     10.00
    Cash     -5.00
    None      0.00
    Change    3.00
    """
}

test "refunds that don't fit in 64 bits are refused, as is a sum that's due" {
  gold = Payment { name: "Gold", amount: Price.units(Int.max_value()) }
  expect lines(Sale { ..sale_of([]), refunds: [gold] }, 48) succeeds
  expect lines(Sale { ..sale_of([]), payments: [gold], refunds: [gold, gold] }, 48) fails :too_large
  expect lines(Sale { ..sale_of([item("Tea", 0.01)]), refunds: [gold] }, 48) fails :too_large
}
