# A made-up minute on a 16 GB server, at the default scale factor of 10.
# ZONE FREE BURST REFAULTS STALLS
DMA32 2940 937 72 0
DMA32 2903 17 29 0
DMA32 2940 541 62 0
DMA32 2940 332 40 0
DMA32 2608 279 55 0
DMA32 2940 261 33 0
DMA32 2679 168 44 0
DMA32 2511 385 75 0
DMA32 2940 895 52 0
DMA32 2940 176 38 0
DMA32 2764 10 26 0
DMA32 2754 187 41 0
DMA32 2567 143 69 0
DMA32 2940 223 53 0
DMA32 2717 80 26 0
DMA32 2637 117 32 0
DMA32 2520 214 75 0
DMA32 2940 336 34 0
DMA32 2604 672 65 1
DMA32 2860 397 70 0
DMA32 2940 431 64 0
DMA32 2509 130 74 0
DMA32 2940 980 33 0
DMA32 2860 420 61 0
DMA32 2940 185 51 0
DMA32 2755 202 71 0
DMA32 2553 208 66 0
DMA32 2940 131 69 0
DMA32 2809 689 48 0
DMA32 2940 251 71 0
DMA32 2689 385 49 0
DMA32 2940 75 41 0
DMA32 2865 360 33 0
DMA32 2505 715 38 6
DMA32 2860 727 40 0
DMA32 2940 946 60 0
DMA32 2894 210 51 0
DMA32 2940 316 54 0
DMA32 2624 112 35 0
DMA32 2512 215 72 0
DMA32 2940 292 28 0
DMA32 2648 515 61 0
DMA32 2940 714 34 0
DMA32 2940 409 28 0
DMA32 2531 317 38 0
DMA32 2940 77 69 0
DMA32 2863 33 51 0
DMA32 2830 577 37 0
DMA32 2940 70 69 0
DMA32 2870 164 61 0
DMA32 2706 9 43 0
DMA32 2697 56 58 0
DMA32 2641 25 73 0
DMA32 2616 7 61 0
DMA32 2609 6 37 0
DMA32 2603 503 33 0
DMA32 2940 60 59 0
DMA32 2880 146 27 0
DMA32 2734 1381 32 19
DMA32 2860 11 42 0
Normal 22050 432 542 0
Normal 21618 4328 303 0
Normal 22050 2052 382 0
Normal 19998 3163 518 0
Normal 22050 295 212 0
Normal 21755 5419 375 0
Normal 22050 4309 202 0
Normal 22050 1768 491 0
Normal 20282 779 581 0
Normal 19503 6950 213 68
Normal 22050 77 419 0
Normal 21973 8397 354 36
Normal 22050 732 371 0
Normal 21318 88 290 0
Normal 21230 1728 400 0
Normal 19502 796 293 0
Normal 18706 740 385 0
Normal 22050 1026 209 0
Normal 21024 5452 425 0
Normal 22050 3084 276 0
Normal 18966 14695 546 326
Normal 22050 386 335 0
Normal 21664 3834 487 0
Normal 22050 8267 371 29
Normal 22050 5316 470 0
Normal 22050 1084 437 0
Normal 20966 6423 541 5
Normal 22050 2111 438 0
Normal 19939 105 298 0
Normal 19834 4789 367 0
Normal 22050 569 422 0
Normal 21481 3642 472 0
Normal 22050 1408 377 0
Normal 20642 2130 514 0
Normal 18512 2207 359 0
Normal 22050 2018 213 0
Normal 20032 133 484 0
Normal 19899 12256 439 221
Normal 22050 1500 269 0
Normal 20550 2092 596 0
Normal 18458 4415 417 21
Normal 22050 5904 294 0
Normal 22050 2163 584 0
Normal 19887 2586 385 0
Normal 22050 941 421 0
Normal 21109 9447 203 95
Normal 22050 4592 531 0
Normal 22050 6519 499 0
Normal 22050 4968 409 0
Normal 22050 2472 372 0
Normal 19578 173 550 0
Normal 19405 2531 281 0
Normal 22050 2107 396 0
Normal 19943 1323 340 0
Normal 18620 2319 451 0
Normal 22050 2843 385 0
Normal 19207 85 293 0
Normal 19122 585 436 0
Normal 18537 5920 522 66
Normal 22050 4785 529 0
Normal 20117 2940
