region 0: 9+3 13+1 37+2 55+1 67+2 70+1 72+2 75+3 97+1 108+2 122+1 125+28 159+32 203+20 236+64
region 1: 300+300
region 2: 600+300
4 3aefa6fd5cf2deb4 
7 28060878b1f1e85d last
22 780e2ee99e7c5735 listing-11/front.jpg
3750 aeac525ed7bb39a0 listing-12/front.jpg
1575 956e33e27856fdf8 listing-13/front.jpg
90 be4b37c5901085fd listing-15/front.jpg
76 6d4dc250a2d71dd8 listing-17/front.jpg
3569 db96b640abb57055 listing-18/front.jpg
2498 56b67fae12f02e1b listing-19/front.jpg
568 dc161b2bc03b61b8 listing-2/front.jpg
6 d7c353edc73c6b60 listing-22/front.jpg
5 00f4f72fb7a8c648 listing-23/front.jpg
54 937ef61a455a2ff2 listing-24/front.jpg
97 2f3a12dcabb0f60b listing-27/front.jpg
2043 bae14c784e2dd9b5 listing-29/front.jpg
2 870aa2761e1efbcd listing-3/front.jpg
295 dea86f7e00718ef0 listing-31/front.jpg
645 41acfa03a7839a54 listing-34/front.jpg
1555 a70cb75dac7dbad1 listing-36/front.jpg
11 c79468e2efff5dcb listing-38/front.jpg
8 34c96acdcadb1bbb listing-4/front.jpg
2 9aaba41ffa2da101 listing-41/front.jpg
67 f8f20e020412c80a listing-45/front.jpg
19 48739d5c5d009725 listing-46/front.jpg
10 a86a71f0ad20261a listing-49/front.jpg
587 948fae6e98048011 listing-5/front.jpg
1566 3945641255a9aa96 listing-51/front.jpg
1 e934a84adb052768 listing-52/front.jpg
435 9d407a5b74063f99 listing-53/front.jpg
0 ef46db3751d8e999 listing-54/front.jpg
423 7c0a6ec175e97321 listing-56/front.jpg
0 ef46db3751d8e999 listing-57/front.jpg
7 8b65a17ccc75158b listing-59/front.jpg
119 75cb6763e096d06e listing-6/front.jpg
115 1efed4ee7669964d listing-7/front.jpg
502 a698d8d8c346d6fb listing-8/front.jpg
16 af09f71516247c32 listing-9/front.jpg
1698 59203e0939757d07 éééééééééééééééééééééééééééééé
1011 c9aadbd9ef63876a éééééééééééééééééééééééééééééééééééééééééééééééééééééééééééééééééééééééééééééééééééééééééééééééééééééééééééééééééééééééé
6 5166d7f46ea7b177 éééééééééééééééééééééééééééééééééééééééééééééééééééééééééééééééééééééééééééééééééééééééééééééééééééééééééééééééééééééééééééééééééééééééééééééééééééééé
