     C o r n e r   S h o p
          12 Mill Lane
     2027-01-06 14:05 #4711
--------------------------------
Jacket                   80.00 B
Book                     20.00 A
RETURNED
Shoes                   -50.00 B
  Coupon                  5.00
--------------------------------
Subtotal                 55.00
Sale                    -10.00
Winter                    9.00
 T O T A L           5 4 . 0 0
Cash                     55.00
Change                    1.00
--------------------------------
Rate        Net    Tax   Gross
A 7%      16.82   1.18   18.00
B 19%     30.25   5.75   36.00
All       47.07   6.93   54.00
--------------------------------
           Thank you!
