     C o r n e r   S h o p
          12 Mill Lane
     2027-01-06 14:05 #4711
--------------------------------
Milk                      1.29 A
Eggs  2 x 3.10            6.20 A
Bananas  0.752 kg x 1.99  1.50 A
  Member 10%             -0.15
宇治抹茶入り玄米茶ティーバッグ
                          4.80 A
Stainless steel vacuum flask
with two cups            24.99 B
  Coupon                 -5.00
--------------------------------
Subtotal                 33.63
Spring sale              -3.00
 T O T A L           3 0 . 6 3
Cash                     35.00
Change                    4.37
--------------------------------
Rate        Net    Tax   Gross
A 7%      11.61   0.81   12.42
B 19%     15.30   2.91   18.21
All       26.91   3.72   30.63
--------------------------------
           Thank you!
