1 cafcd0bb17ee11c2
2 6794ad12434693b5
3 d45ef8581201655a
4 00c0349f3c104ca2
5 1ad6c75249969c02
6 96900be23b351bb1
7 b924570b1f33dbea
8 afed6799bc98c992
9 1859767a4bb0542d
10 5f6be7395441e961
11 dbfdf0db1b59846d
12 537b0bb190327d60
13 204741c6e467a7cb
14 4a1bf1f96f31eeca
15 bdad07bf5ce8c24c
16 82fad05bc39225e6
17 b51e026f4f8ec145
18 728656064de2f483
19 445dd64975d91be3
20 7b848d24b5a31001
21 b3c9c0618dc3fffe
22 758a4e0ee407cb2b
23 0d2cf5ab016000f1
24 97779c57ce8fcc7b
25 114aeb319d689a9b
26 984d49270fdf4a45
27 2bf9cbc5cc60d565
28 79b68960313f4c22
29 3aabc3f47f7a7b37
30 3c7e0e4015f9a78e
31 c8b5e59f31edb79f
32 8df80be6e6e381d5
33 ab2ff49520628fa8
34 c0dba7618da1999a
35 0d20581ed7eefb41
36 54205e5e4d0c63e6
37 c69fd4c98160321b
38 f99905b9c9ffc110
39 c89c88c27fe8f5b3
40 6e3ae70cf79589ef
41 e192b5c30ddeef5f
42 b9db5f6e973ad3ee
43 337767b714861d9f
44 0171d27955b8f26e
45 99d1005e56cb63f7
46 078a6045b573de18
47 8d1e02c15aa6e7b8
48 a606cf2251826167
49 b42b851769ffd815
50 b45d9eb46ecd16ec
51 837cde964e996302
52 6d406ee0373715e1
53 d836f3ebd10fedc1
54 3c330702674a53e3
55 78eb12a510dcbf41
56 f5155154bf124c54
57 342f1aaf2d67d700
58 268c074654b95a31
59 de062b6cea3b1032
60 066fa4f684583ddc
