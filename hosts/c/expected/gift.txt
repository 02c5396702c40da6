     C o r n e r   S h o p
          12 Mill Lane
     2027-01-06 14:05 #4711
--------------------------------
     G I F T   R E C E I P T
1 x Milk
2 x Eggs
0.752 kg Bananas
1 x 宇治抹茶入り玄米茶ティーバッ
グ
1 x Stainless steel vacuum flask
with two cups
--------------------------------
    Exchange within 30 days
