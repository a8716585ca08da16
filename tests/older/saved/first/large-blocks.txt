region 0: 5+1 10+1 16+1 19+1 23+1 35+32 75+26 110+1390
498 5410334bd8971ab7 listing-1/front.jpg
0 ef46db3751d8e999 listing-12/front.jpg
2 9786ed6ccdfa1085 listing-13/front.jpg
1348 b8a4de724be048c2 listing-14/front.jpg
529 2b3fcdf0f3f9cdb7 listing-15/front.jpg
467 8200768e977db7f4 listing-17/front.jpg
22 a3aaf14c0711d763 listing-18/front.jpg
33997 a12f532042933e73 listing-19/front.jpg
3 31886f2e7daf8ca4 listing-2/front.jpg
1 e934a84adb052768 listing-23/front.jpg
59 100b0cb03afaf4a6 listing-25/front.jpg
0 ef46db3751d8e999 listing-26/front.jpg
5 6ce0d5e29e8d1dc0 listing-27/front.jpg
37 f1cecc8179767468 listing-28/front.jpg
34 b939324150a020e0 listing-29/front.jpg
111 b8d1b3842311fde9 listing-33/front.jpg
108 a7402f15fcc4c9a9 listing-34/front.jpg
30773 05badc59c4df0450 listing-37/front.jpg
4 3aefa6fd5cf2deb4 listing-38/front.jpg
30 a76530f96ba6820d listing-5/front.jpg
6756 f4792b46e50fccc1 listing-6/front.jpg
0 ef46db3751d8e999 listing-8/front.jpg
19 a16d44d762b22272 listing-9/front.jpg
238 0c062fe9432310e6 éééééééééééééééééééééééééééééééééééééééééééééééééééééééééééé
0 ef46db3751d8e999 éééééééééééééééééééééééééééééééééééééééééééééééééééééééééééééééééééééééééééééééééééééééééé
