region 0: 2+2 8+1 17+1 37+1 62+2 96+1 120+7 128+10 141+7 171+12 188+42 330+170
region 1: 500+500
region 2: 1000+500
3 f2a2a6193020fd7b 
3721 e51d6d99633a2859 listing-1/front.jpg
7706 2468fbc1b89a6619 listing-11/front.jpg
30 a76530f96ba6820d listing-12/front.jpg
78 d02a55fbcdd78515 listing-13/front.jpg
0 ef46db3751d8e999 listing-16/front.jpg
27 3a18105d958b005c listing-17/front.jpg
819 607d5460e943fd86 listing-19/front.jpg
0 ef46db3751d8e999 listing-21/front.jpg
15 f7b63b28ec91edf1 listing-22/front.jpg
1109 1fe0410a2a35028e listing-23/front.jpg
293 9c79c96021ae1d4c listing-24/front.jpg
0 ef46db3751d8e999 listing-26/front.jpg
1 e934a84adb052768 listing-27/front.jpg
0 ef46db3751d8e999 listing-3/front.jpg
702 1ca3ec8b94e261ae listing-32/front.jpg
511 b92c2d1a8d796cd1 listing-33/front.jpg
623 ab16499b318cae0e listing-34/front.jpg
0 ef46db3751d8e999 listing-36/front.jpg
97 b4c3d1d7fe83a783 listing-37/front.jpg
6 1552bb48c7b041d0 listing-38/front.jpg
173 544621e7f9e90a5a listing-39/front.jpg
7 694bb0caf1a4a679 listing-4/front.jpg
98 61073071c55be290 listing-42/front.jpg
478 f629412f67e41a8d listing-43/front.jpg
1 e934a84adb052768 listing-45/front.jpg
41 e568835a30c7d63c listing-46/front.jpg
3 31886f2e7daf8ca4 listing-47/front.jpg
6058 db1a27a68052c801 listing-49/front.jpg
56 4c21cbc5c05c3a65 listing-5/front.jpg
115 1083fabc029881ca listing-51/front.jpg
6724 a7a77d575c23fcd2 listing-53/front.jpg
251 e14ea3ccd8383691 listing-58/front.jpg
2 9aaba41ffa2da101 listing-59/front.jpg
184 048b4a969b52d9b8 listing-6/front.jpg
28 0f4c009c9804ec77 listing-7/front.jpg
32 4085ed6bb41c12b3 listing-8/front.jpg
2018 916b8a52a1cf5000 éééééééééééééééééééééééééééééé
459 08293e45b6d6d1ad éééééééééééééééééééééééééééééééééééééééééééééééééééééééééééé
4558 77eb1fec8ca9e692 éééééééééééééééééééééééééééééééééééééééééééééééééééééééééééééééééééééééééééééééééééééééééé
