// Which of the dealer's draws each Eco wash is, from no. 1 on. In most fair washes, some choice of
// dabs would leave greedy hints short of solvent, and checking for that would keep the player
// waiting. So each was picked beforehand, as the first fair draw that greedy hints alone solve.
//
// Don't change this table or make it again, since saves and players know a wash only by its number.
// If a change to the hints stops them solving one, it's the hints that have to be mended.
pub const eco_draws: List<Int> = [
  68, 78, 309, 170, 244, 542, 419, 54, 76, 571, 213, 182, 55, 747, 166, 156, 34, 856, 586, 299, 93,
  292, 44, 33, 91, 206, 549, 185, 71, 143, 200, 343, 23, 371, 90, 200, 16, 404, 62, 331, 109, 1330,
  182, 233, 59, 1630, 15, 269, 122, 745, 230, 597, 139, 3, 352, 64, 45, 554, 250, 100, 76, 632, 738,
  330, 33, 466, 9, 206, 65, 292, 392, 384, 86, 479, 68, 659, 1006, 6, 181, 47, 10, 1118, 204, 183,
  556, 592, 12, 893, 632, 408, 788, 853, 79, 8, 100, 1326, 149, 1242, 23, 2084, 319, 374, 12, 126,
  25, 234, 5, 899, 154, 124, 410, 388, 161, 493, 54, 126, 322, 675, 166, 1065, 6, 540, 270, 351,
  363, 152, 609, 842, 219, 2423, 594, 399, 385, 924, 19, 337, 119, 254, 442, 532, 167, 966, 343,
  350, 1151, 9, 8, 332, 395, 166, 600, 321, 125, 1694, 125, 175, 398, 461, 114, 354, 529, 216, 745,
  119, 6, 77, 43, 710, 44, 174, 27, 478, 19, 242, 518, 264, 137, 116, 266, 1350, 1, 74, 308, 89, 60,
  66, 280, 711, 210, 3, 669, 1089, 110, 26, 214, 323, 214, 267, 123, 198, 83, 666, 334, 316, 167,
  728, 213, 949, 62, 1007, 493, 201, 875, 1711, 52, 1309, 178, 1218, 130, 23, 20, 326, 214, 1469,
  111, 1912, 175, 612, 283, 177, 61, 1894, 435, 249, 67, 196, 9, 56, 465, 2139, 54, 103, 38, 329,
  144, 1410, 605, 457, 125, 223, 59, 73, 10, 235, 48, 2, 71, 11, 579, 49, 658, 433, 203, 125, 201,
  107, 191, 735, 103, 288, 53, 538, 5, 162, 71, 44, 80, 397, 272, 71, 459, 29, 240, 25, 76, 919, 35,
  428, 8, 193, 6, 276, 172, 105, 656, 34, 394, 104, 149, 67, 49, 220, 45, 93, 392, 527, 552, 1517,
  335, 1454, 11, 1029, 173, 1268, 238, 290, 240, 193, 224, 70, 558, 318, 76, 367, 62, 979, 163, 89,
  939, 175, 401, 186, 95, 725, 46, 83, 25, 261, 182, 235, 352, 380, 124, 667, 155, 11, 1301, 189,
  77, 25, 75, 504, 162, 1398, 141, 335, 36, 415, 108, 152, 18, 1208, 183, 235, 582, 1347, 699, 235,
  638, 656, 166, 118, 352, 41, 194, 227, 0, 766, 248, 180, 228, 105, 559, 430, 673, 1148, 43, 831,
  192, 735, 146, 370, 40, 248, 489, 583, 332, 543, 196, 137, 78, 152, 51, 1068, 146, 683, 550, 17,
  864, 441, 142, 74, 116, 726, 221, 409, 249, 79, 63, 1440, 120, 149, 140, 811, 77, 29, 21, 124, 62,
  61, 130, 695, 864, 1742, 448, 58, 476, 279, 166, 146, 56, 534, 222, 226, 146, 650, 214, 4, 400,
  704, 343, 239, 121, 457, 431, 93, 540, 31, 209, 189, 644, 28, 53, 122, 307, 51, 49, 846, 695, 374,
  608, 765, 8, 19, 397, 125, 213, 928, 832, 222, 145, 262, 91, 49, 286, 1315, 389, 3194, 97, 763,
  488, 12, 221, 125, 80, 3013, 497, 1380, 86, 1005, 190, 288, 432, 212, 201, 54, 85, 202, 258, 121,
  444, 650, 199, 1010, 204, 157, 67, 1395, 305, 282, 205, 742, 81, 57, 126, 390, 242, 1004, 343, 46,
  289, 567, 711, 833, 109, 473, 192, 1445, 336, 1186, 373, 87, 647, 0, 251, 116, 176, 512, 119,
  2784, 103, 519, 291, 433, 459, 65, 61, 640, 1, 19, 715, 2165, 4, 22, 64, 377, 89, 564, 115, 1978,
  128, 3, 123, 893, 24, 1084, 588, 98, 45, 541, 74, 295, 19, 48, 495, 551, 42, 10, 201, 83, 668,
  151, 391, 225, 23, 1164, 245, 255, 198, 141, 46, 2102, 22, 141, 93, 377, 158, 443, 160, 623, 229,
  123, 88, 1220, 106, 612, 382, 814, 34, 350, 180, 313, 653, 71, 263, 531, 54, 187, 153, 150, 101,
  166, 504, 122, 220, 124, 253, 514, 337, 556, 82, 520, 193, 610, 16, 232, 469, 308, 129, 232, 51,
  739, 366, 1619, 108, 278, 194, 1167, 1098, 840, 239, 63, 103, 850, 143, 781, 19, 166, 214, 1306,
  80, 26, 967, 1051, 80, 395, 239, 215, 28, 742, 46, 230, 176, 100, 17, 106, 41, 88, 691, 425, 208,
  395, 127, 296, 716, 634, 144, 25, 728, 409, 567, 186, 103, 169, 699, 294, 17, 574, 714, 1215, 79,
  16, 217, 182, 80, 310, 449, 371, 155, 72, 31, 191, 28, 347, 432, 242, 245, 174, 43, 329, 227, 289,
  143, 266, 125, 63, 70, 348, 160, 49, 91, 159, 803, 534, 268, 138, 138, 115, 102, 1072, 200, 198,
  628, 215, 565, 261, 169, 211, 299, 79, 256, 692, 620, 393, 2, 169, 55, 327, 0, 319, 11, 55, 245,
  284, 172, 422, 208, 849, 56, 404, 88, 357, 530, 777, 18, 227, 479, 218, 295, 528, 255, 639, 177,
  194, 77, 792, 335, 758, 318, 1, 608, 412, 841, 28, 430, 158, 29, 1234, 91, 92, 40, 792, 145, 22,
  7, 543, 215, 323, 500, 531, 106, 459, 207, 146, 10, 60, 298, 1614, 45, 1158, 567, 896, 12, 208,
  23, 788, 20, 1357, 172, 248, 48, 94, 143, 228, 15, 299, 351, 729, 290, 489, 52, 768, 112, 1049,
  391, 1260, 257, 404, 1030, 30, 636, 858, 143, 25, 227, 182, 117, 829, 171, 1310, 942, 1463, 160,
  3158, 57, 584, 462, 999, 345, 113, 135, 167, 387, 978, 297, 234, 31, 344, 88, 80, 6, 815, 81, 209,
  75, 917, 79, 115, 392, 967, 611, 328, 48, 2506, 387, 451, 267, 183, 48, 219, 236, 421, 100, 1105,
  53, 2366, 234, 31, 315, 316, 563, 41, 26, 216, 124, 549, 105, 1394, 389, 42, 7, 1130, 287, 710,
  297, 28, 105, 96, 4, 336, 195, 102, 236, 36, 85, 219, 177, 539, 572, 310, 21, 236, 6, 558, 337,
  461, 103, 19, 182, 25, 187, 373, 31, 999, 11, 127, 379, 1208, 111, 222, 114, 190, 147, 801, 107,
  124, 321, 394, 563, 67, 449, 1053, 356, 74, 220, 291, 268, 920, 50, 398, 299, 67, 48, 2299, 874,
  910, 59, 637, 153,
]
