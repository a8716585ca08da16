region 0: 16+1 38+1 41+1 45+2 55+1 69+1 74+2 80+1 97+4 142+4 154+4 172+3
region 1: 240+2 305+2 310+23 334+66
region 2: 433+3 437+5 444+52 514+1 516+5 525+75
region 3: 624+1 668+1 688+3 709+3 731+3 735+1 752+3 767+2 785+2
388 128b9ba3cb8d9831 
0 ef46db3751d8e999 filler 0
0 ef46db3751d8e999 filler 1
0 ef46db3751d8e999 filler 10
0 ef46db3751d8e999 filler 100
0 ef46db3751d8e999 filler 101
0 ef46db3751d8e999 filler 102
0 ef46db3751d8e999 filler 103
0 ef46db3751d8e999 filler 104
0 ef46db3751d8e999 filler 105
0 ef46db3751d8e999 filler 106
0 ef46db3751d8e999 filler 107
0 ef46db3751d8e999 filler 108
0 ef46db3751d8e999 filler 109
0 ef46db3751d8e999 filler 11
0 ef46db3751d8e999 filler 110
0 ef46db3751d8e999 filler 111
0 ef46db3751d8e999 filler 112
0 ef46db3751d8e999 filler 113
0 ef46db3751d8e999 filler 114
0 ef46db3751d8e999 filler 115
0 ef46db3751d8e999 filler 116
0 ef46db3751d8e999 filler 117
0 ef46db3751d8e999 filler 118
0 ef46db3751d8e999 filler 119
0 ef46db3751d8e999 filler 12
0 ef46db3751d8e999 filler 120
0 ef46db3751d8e999 filler 121
0 ef46db3751d8e999 filler 122
0 ef46db3751d8e999 filler 123
0 ef46db3751d8e999 filler 124
0 ef46db3751d8e999 filler 125
0 ef46db3751d8e999 filler 126
0 ef46db3751d8e999 filler 127
0 ef46db3751d8e999 filler 128
0 ef46db3751d8e999 filler 129
0 ef46db3751d8e999 filler 13
0 ef46db3751d8e999 filler 130
0 ef46db3751d8e999 filler 131
0 ef46db3751d8e999 filler 132
0 ef46db3751d8e999 filler 133
0 ef46db3751d8e999 filler 134
0 ef46db3751d8e999 filler 135
0 ef46db3751d8e999 filler 136
0 ef46db3751d8e999 filler 137
0 ef46db3751d8e999 filler 138
0 ef46db3751d8e999 filler 139
0 ef46db3751d8e999 filler 14
0 ef46db3751d8e999 filler 140
0 ef46db3751d8e999 filler 141
0 ef46db3751d8e999 filler 142
0 ef46db3751d8e999 filler 143
0 ef46db3751d8e999 filler 144
0 ef46db3751d8e999 filler 145
0 ef46db3751d8e999 filler 146
0 ef46db3751d8e999 filler 147
0 ef46db3751d8e999 filler 148
0 ef46db3751d8e999 filler 149
0 ef46db3751d8e999 filler 15
0 ef46db3751d8e999 filler 150
0 ef46db3751d8e999 filler 151
0 ef46db3751d8e999 filler 152
0 ef46db3751d8e999 filler 153
0 ef46db3751d8e999 filler 154
0 ef46db3751d8e999 filler 155
0 ef46db3751d8e999 filler 156
0 ef46db3751d8e999 filler 157
0 ef46db3751d8e999 filler 158
0 ef46db3751d8e999 filler 159
0 ef46db3751d8e999 filler 16
0 ef46db3751d8e999 filler 160
0 ef46db3751d8e999 filler 161
0 ef46db3751d8e999 filler 162
0 ef46db3751d8e999 filler 163
0 ef46db3751d8e999 filler 164
0 ef46db3751d8e999 filler 165
0 ef46db3751d8e999 filler 166
0 ef46db3751d8e999 filler 167
0 ef46db3751d8e999 filler 168
0 ef46db3751d8e999 filler 169
0 ef46db3751d8e999 filler 17
0 ef46db3751d8e999 filler 170
0 ef46db3751d8e999 filler 171
0 ef46db3751d8e999 filler 172
0 ef46db3751d8e999 filler 173
0 ef46db3751d8e999 filler 174
0 ef46db3751d8e999 filler 175
0 ef46db3751d8e999 filler 176
0 ef46db3751d8e999 filler 177
0 ef46db3751d8e999 filler 178
0 ef46db3751d8e999 filler 179
0 ef46db3751d8e999 filler 18
0 ef46db3751d8e999 filler 180
0 ef46db3751d8e999 filler 181
0 ef46db3751d8e999 filler 182
0 ef46db3751d8e999 filler 183
0 ef46db3751d8e999 filler 184
0 ef46db3751d8e999 filler 185
0 ef46db3751d8e999 filler 186
0 ef46db3751d8e999 filler 187
0 ef46db3751d8e999 filler 188
0 ef46db3751d8e999 filler 189
0 ef46db3751d8e999 filler 19
0 ef46db3751d8e999 filler 190
0 ef46db3751d8e999 filler 191
0 ef46db3751d8e999 filler 192
0 ef46db3751d8e999 filler 193
0 ef46db3751d8e999 filler 194
0 ef46db3751d8e999 filler 195
0 ef46db3751d8e999 filler 196
0 ef46db3751d8e999 filler 197
0 ef46db3751d8e999 filler 198
0 ef46db3751d8e999 filler 199
0 ef46db3751d8e999 filler 2
0 ef46db3751d8e999 filler 20
0 ef46db3751d8e999 filler 200
0 ef46db3751d8e999 filler 201
0 ef46db3751d8e999 filler 202
0 ef46db3751d8e999 filler 203
0 ef46db3751d8e999 filler 204
0 ef46db3751d8e999 filler 205
0 ef46db3751d8e999 filler 206
0 ef46db3751d8e999 filler 207
0 ef46db3751d8e999 filler 208
0 ef46db3751d8e999 filler 209
0 ef46db3751d8e999 filler 21
0 ef46db3751d8e999 filler 210
0 ef46db3751d8e999 filler 211
0 ef46db3751d8e999 filler 212
0 ef46db3751d8e999 filler 213
0 ef46db3751d8e999 filler 214
0 ef46db3751d8e999 filler 215
0 ef46db3751d8e999 filler 216
0 ef46db3751d8e999 filler 217
0 ef46db3751d8e999 filler 218
0 ef46db3751d8e999 filler 219
0 ef46db3751d8e999 filler 22
0 ef46db3751d8e999 filler 220
0 ef46db3751d8e999 filler 221
0 ef46db3751d8e999 filler 222
0 ef46db3751d8e999 filler 223
0 ef46db3751d8e999 filler 224
0 ef46db3751d8e999 filler 225
0 ef46db3751d8e999 filler 226
0 ef46db3751d8e999 filler 227
0 ef46db3751d8e999 filler 228
0 ef46db3751d8e999 filler 229
0 ef46db3751d8e999 filler 23
0 ef46db3751d8e999 filler 230
0 ef46db3751d8e999 filler 231
0 ef46db3751d8e999 filler 232
0 ef46db3751d8e999 filler 233
0 ef46db3751d8e999 filler 234
0 ef46db3751d8e999 filler 235
0 ef46db3751d8e999 filler 236
0 ef46db3751d8e999 filler 237
0 ef46db3751d8e999 filler 238
0 ef46db3751d8e999 filler 239
0 ef46db3751d8e999 filler 24
0 ef46db3751d8e999 filler 240
0 ef46db3751d8e999 filler 241
0 ef46db3751d8e999 filler 242
0 ef46db3751d8e999 filler 243
0 ef46db3751d8e999 filler 244
0 ef46db3751d8e999 filler 245
0 ef46db3751d8e999 filler 246
0 ef46db3751d8e999 filler 247
0 ef46db3751d8e999 filler 248
0 ef46db3751d8e999 filler 249
0 ef46db3751d8e999 filler 25
0 ef46db3751d8e999 filler 250
0 ef46db3751d8e999 filler 251
0 ef46db3751d8e999 filler 252
0 ef46db3751d8e999 filler 253
0 ef46db3751d8e999 filler 254
0 ef46db3751d8e999 filler 255
0 ef46db3751d8e999 filler 256
0 ef46db3751d8e999 filler 257
0 ef46db3751d8e999 filler 258
0 ef46db3751d8e999 filler 259
0 ef46db3751d8e999 filler 26
0 ef46db3751d8e999 filler 260
0 ef46db3751d8e999 filler 261
0 ef46db3751d8e999 filler 262
0 ef46db3751d8e999 filler 263
0 ef46db3751d8e999 filler 264
0 ef46db3751d8e999 filler 265
0 ef46db3751d8e999 filler 266
0 ef46db3751d8e999 filler 267
0 ef46db3751d8e999 filler 268
0 ef46db3751d8e999 filler 269
0 ef46db3751d8e999 filler 27
0 ef46db3751d8e999 filler 270
0 ef46db3751d8e999 filler 271
0 ef46db3751d8e999 filler 272
0 ef46db3751d8e999 filler 273
0 ef46db3751d8e999 filler 274
0 ef46db3751d8e999 filler 275
0 ef46db3751d8e999 filler 276
0 ef46db3751d8e999 filler 277
0 ef46db3751d8e999 filler 278
0 ef46db3751d8e999 filler 279
0 ef46db3751d8e999 filler 28
0 ef46db3751d8e999 filler 280
0 ef46db3751d8e999 filler 281
0 ef46db3751d8e999 filler 282
0 ef46db3751d8e999 filler 283
0 ef46db3751d8e999 filler 284
0 ef46db3751d8e999 filler 285
0 ef46db3751d8e999 filler 286
0 ef46db3751d8e999 filler 287
0 ef46db3751d8e999 filler 288
0 ef46db3751d8e999 filler 289
0 ef46db3751d8e999 filler 29
0 ef46db3751d8e999 filler 290
0 ef46db3751d8e999 filler 291
0 ef46db3751d8e999 filler 292
0 ef46db3751d8e999 filler 293
0 ef46db3751d8e999 filler 294
0 ef46db3751d8e999 filler 295
0 ef46db3751d8e999 filler 296
0 ef46db3751d8e999 filler 3
0 ef46db3751d8e999 filler 30
0 ef46db3751d8e999 filler 31
0 ef46db3751d8e999 filler 32
0 ef46db3751d8e999 filler 33
0 ef46db3751d8e999 filler 34
0 ef46db3751d8e999 filler 35
0 ef46db3751d8e999 filler 36
0 ef46db3751d8e999 filler 37
0 ef46db3751d8e999 filler 38
0 ef46db3751d8e999 filler 39
0 ef46db3751d8e999 filler 4
0 ef46db3751d8e999 filler 40
0 ef46db3751d8e999 filler 41
0 ef46db3751d8e999 filler 42
0 ef46db3751d8e999 filler 43
0 ef46db3751d8e999 filler 44
0 ef46db3751d8e999 filler 45
0 ef46db3751d8e999 filler 46
0 ef46db3751d8e999 filler 47
0 ef46db3751d8e999 filler 48
0 ef46db3751d8e999 filler 49
0 ef46db3751d8e999 filler 5
0 ef46db3751d8e999 filler 50
0 ef46db3751d8e999 filler 51
0 ef46db3751d8e999 filler 52
0 ef46db3751d8e999 filler 53
0 ef46db3751d8e999 filler 54
0 ef46db3751d8e999 filler 55
0 ef46db3751d8e999 filler 56
0 ef46db3751d8e999 filler 57
0 ef46db3751d8e999 filler 58
0 ef46db3751d8e999 filler 59
0 ef46db3751d8e999 filler 6
0 ef46db3751d8e999 filler 60
0 ef46db3751d8e999 filler 61
0 ef46db3751d8e999 filler 62
0 ef46db3751d8e999 filler 63
0 ef46db3751d8e999 filler 64
0 ef46db3751d8e999 filler 65
0 ef46db3751d8e999 filler 66
0 ef46db3751d8e999 filler 67
0 ef46db3751d8e999 filler 68
0 ef46db3751d8e999 filler 69
0 ef46db3751d8e999 filler 7
0 ef46db3751d8e999 filler 70
0 ef46db3751d8e999 filler 71
0 ef46db3751d8e999 filler 72
0 ef46db3751d8e999 filler 73
0 ef46db3751d8e999 filler 74
0 ef46db3751d8e999 filler 75
0 ef46db3751d8e999 filler 76
0 ef46db3751d8e999 filler 77
0 ef46db3751d8e999 filler 78
0 ef46db3751d8e999 filler 79
0 ef46db3751d8e999 filler 8
0 ef46db3751d8e999 filler 80
0 ef46db3751d8e999 filler 81
0 ef46db3751d8e999 filler 82
0 ef46db3751d8e999 filler 83
0 ef46db3751d8e999 filler 84
0 ef46db3751d8e999 filler 85
0 ef46db3751d8e999 filler 86
0 ef46db3751d8e999 filler 87
0 ef46db3751d8e999 filler 88
0 ef46db3751d8e999 filler 89
0 ef46db3751d8e999 filler 9
0 ef46db3751d8e999 filler 90
0 ef46db3751d8e999 filler 91
0 ef46db3751d8e999 filler 92
0 ef46db3751d8e999 filler 93
0 ef46db3751d8e999 filler 94
0 ef46db3751d8e999 filler 95
0 ef46db3751d8e999 filler 96
0 ef46db3751d8e999 filler 97
0 ef46db3751d8e999 filler 98
0 ef46db3751d8e999 filler 99
29 be44f4726bcf87c1 listing-1/front.jpg
7280 a0da19454c1b4054 listing-13/front.jpg
85 7ffd14aaef5b599d listing-14/front.jpg
0 ef46db3751d8e999 listing-15/front.jpg
7457 3fd05d6122180db1 listing-16/front.jpg
809 c753905d58000539 listing-18/front.jpg
4 3aefa6fd5cf2deb4 listing-19/front.jpg
1866 b20ee0180eeed03d listing-2/front.jpg
414 fb5bfa40911bc192 listing-22/front.jpg
2189 cbd05272f1acb883 listing-23/front.jpg
45 3c67e0223671cbd4 listing-24/front.jpg
530 ff3e5aeb51f85c68 listing-26/front.jpg
47 0aa67d014aa95d06 listing-28/front.jpg
7 6a705ab1ffd554a1 listing-29/front.jpg
12 591195ce1a75602f listing-3/front.jpg
31 faf43dd52deb083a listing-31/front.jpg
6 a3fe3ee09b3f2f63 listing-33/front.jpg
6 d2ed5960ba073703 listing-34/front.jpg
37 31b60310679ee67e listing-35/front.jpg
0 ef46db3751d8e999 listing-36/front.jpg
1 e934a84adb052768 listing-38/front.jpg
0 ef46db3751d8e999 listing-43/front.jpg
4600 fbb18e1c929feeb0 listing-44/front.jpg
62 32865e689fa68399 listing-45/front.jpg
10 a86a71f0ad20261a listing-46/front.jpg
6 c0dcf27516acb324 listing-47/front.jpg
1174 16ecfe4517401735 listing-48/front.jpg
3 b5243f52532786e3 listing-49/front.jpg
2909 fe7822000bc452a9 listing-5/front.jpg
1 e934a84adb052768 listing-51/front.jpg
143 7db9ea451f33c44c listing-53/front.jpg
0 ef46db3751d8e999 listing-54/front.jpg
14 7deb55a698fd3878 listing-55/front.jpg
7 694bb0caf1a4a679 listing-57/front.jpg
0 ef46db3751d8e999 listing-58/front.jpg
195 75730cb18448b318 listing-59/front.jpg
157 346200640a0c81f4 listing-6/front.jpg
258 f34f356f61dafc06 listing-7/front.jpg
1 e934a84adb052768 listing-8/front.jpg
2 9aaba41ffa2da101 listing-9/front.jpg
0 ef46db3751d8e999 éééééééééééééééééééééééééééééé
5 a19b22b78ff4e733 éééééééééééééééééééééééééééééééééééééééééééééééééééééééééééé
709 603f1931844ad6b8 éééééééééééééééééééééééééééééééééééééééééééééééééééééééééééééééééééééééééééééééééééééééééé
27 3a18105d958b005c éééééééééééééééééééééééééééééééééééééééééééééééééééééééééééééééééééééééééééééééééééééééééééééééééééééééééééééééééééééééééééééééééééééééééééééééééééééé
