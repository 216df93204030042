152 holes, mesh of 9.52 by 9.52 mm, tolerance 8.0°: 296 strands, 0 omitted

Layer 1, first front-to-back: 39 strands, 0 omitted
    2 to 116   0.0°
    3 to 115   0.0°
    4 to 114   0.0°
    5 to 113   0.0°
    6 to 112   0.0°
    7 to 111   0.0°
    8 to 110   0.0°
    9 to 109   0.0°
   10 to 108   0.0°
   11 to 107   0.0°
   12 to 106   0.0°
   13 to 105   0.0°
   14 to 104   0.0°
   15 to 103   0.0°
   16 to 102   0.0°
   17 to 101   0.0°
   18 to 100   0.0°
   19 to  99   0.0°
   20 to  98   0.0°
   21 to  97   0.0°
   22 to  96   0.0°
   23 to  95   0.0°
   24 to  94   0.0°
   25 to  93   0.0°
   26 to  92   0.0°
   27 to  91   0.0°
   28 to  90   0.0°
   29 to  89   0.0°
   30 to  88   0.0°
   31 to  87   0.0°
   32 to  86   0.0°
   33 to  85   0.0°
   34 to  84   0.0°
   35 to  83   0.0°
   36 to  82   0.0°
   37 to  81   0.0°
   38 to  80   0.0°
   39 to  79   0.0°
   40 to  78   0.0°

Layer 2, first crosswise: 35 strands, 0 omitted
  152 to  42   0.0°
  151 to  43   0.0°
  150 to  44   0.0°
  149 to  45   0.0°
  148 to  46   0.0°
  147 to  47   0.0°
  146 to  48   0.0°
  145 to  49   0.0°
  144 to  50   0.0°
  143 to  51   0.0°
  142 to  52   0.0°
  141 to  53   0.0°
  140 to  54   0.0°
  139 to  55   0.0°
  138 to  56   0.0°
  137 to  57   0.0°
  136 to  58   0.0°
  135 to  59   0.0°
  134 to  60   0.0°
  133 to  61   0.0°
  132 to  62   0.0°
  131 to  63   0.0°
  130 to  64   0.0°
  129 to  65   0.0°
  128 to  66   0.0°
  127 to  67   0.0°
  126 to  68   0.0°
  125 to  69   0.0°
  124 to  70   0.0°
  123 to  71   0.0°
  122 to  72   0.0°
  121 to  73   0.0°
  120 to  74   0.0°
  119 to  75   0.0°
  118 to  76   0.0°

Layer 3, second front-to-back: 39 strands, 0 omitted
    2 to 116   0.0°
    3 to 115   0.0°
    4 to 114   0.0°
    5 to 113   0.0°
    6 to 112   0.0°
    7 to 111   0.0°
    8 to 110   0.0°
    9 to 109   0.0°
   10 to 108   0.0°
   11 to 107   0.0°
   12 to 106   0.0°
   13 to 105   0.0°
   14 to 104   0.0°
   15 to 103   0.0°
   16 to 102   0.0°
   17 to 101   0.0°
   18 to 100   0.0°
   19 to  99   0.0°
   20 to  98   0.0°
   21 to  97   0.0°
   22 to  96   0.0°
   23 to  95   0.0°
   24 to  94   0.0°
   25 to  93   0.0°
   26 to  92   0.0°
   27 to  91   0.0°
   28 to  90   0.0°
   29 to  89   0.0°
   30 to  88   0.0°
   31 to  87   0.0°
   32 to  86   0.0°
   33 to  85   0.0°
   34 to  84   0.0°
   35 to  83   0.0°
   36 to  82   0.0°
   37 to  81   0.0°
   38 to  80   0.0°
   39 to  79   0.0°
   40 to  78   0.0°

Layer 4, second crosswise: 35 strands, 0 omitted
  152 to  42   0.0°
  151 to  43   0.0°
  150 to  44   0.0°
  149 to  45   0.0°
  148 to  46   0.0°
  147 to  47   0.0°
  146 to  48   0.0°
  145 to  49   0.0°
  144 to  50   0.0°
  143 to  51   0.0°
  142 to  52   0.0°
  141 to  53   0.0°
  140 to  54   0.0°
  139 to  55   0.0°
  138 to  56   0.0°
  137 to  57   0.0°
  136 to  58   0.0°
  135 to  59   0.0°
  134 to  60   0.0°
  133 to  61   0.0°
  132 to  62   0.0°
  131 to  63   0.0°
  130 to  64   0.0°
  129 to  65   0.0°
  128 to  66   0.0°
  127 to  67   0.0°
  126 to  68   0.0°
  125 to  69   0.0°
  124 to  70   0.0°
  123 to  71   0.0°
  122 to  72   0.0°
  121 to  73   0.0°
  120 to  74   0.0°
  119 to  75   0.0°
  118 to  76   0.0°

Layer 5, diagonal from the back left: 74 strands, 0 omitted
  118 to 116   0.1°
  119 to 115   0.0°
  120 to 114   0.1°
  121 to 113   0.0°
  122 to 112   0.0°
  123 to 111   0.0°
  124 to 110   0.1°
  125 to 109   0.0°
  126 to 108   0.1°
  127 to 107   0.0°
  128 to 106   0.1°
  129 to 105   0.0°
  130 to 104   0.1°
  131 to 103   0.0°
  132 to 102   0.1°
  133 to 101   0.0°
  134 to 100   0.1°
  135 to  99   0.0°
  136 to  98   0.1°
  137 to  97   0.0°
  138 to  96   0.1°
  139 to  95   0.0°
  140 to  94   0.1°
  141 to  93   0.0°
  142 to  92   0.1°
  143 to  91   0.0°
  144 to  90   0.1°
  145 to  89   0.0°
  146 to  88   0.1°
  147 to  87   0.0°
  148 to  86   0.0°
  149 to  85   0.0°
  150 to  84   0.1°
  151 to  83   0.0°
  152 to  82   0.1°
    1 to  81   0.0°
    2 to  80   0.0°
    3 to  79   0.0°
    4 to  78   0.0°
    5 to  77   0.0°
    6 to  76   0.1°
    7 to  75   0.0°
    8 to  74   0.1°
    9 to  73   0.0°
   10 to  72   0.0°
   11 to  71   0.0°
   12 to  70   0.1°
   13 to  69   0.0°
   14 to  68   0.1°
   15 to  67   0.0°
   16 to  66   0.1°
   17 to  65   0.0°
   18 to  64   0.1°
   19 to  63   0.0°
   20 to  62   0.1°
   21 to  61   0.0°
   22 to  60   0.1°
   23 to  59   0.0°
   24 to  58   0.1°
   25 to  57   0.0°
   26 to  56   0.1°
   27 to  55   0.0°
   28 to  54   0.1°
   29 to  53   0.0°
   30 to  52   0.1°
   31 to  51   0.0°
   32 to  50   0.0°
   33 to  49   0.0°
   34 to  48   0.1°
   35 to  47   0.0°
   36 to  46   0.1°
   37 to  45   0.0°
   38 to  44   0.1°
   39 to  43   0.0°

Layer 6, diagonal from the back right: 74 strands, 0 omitted
    2 to 152   0.0°
    3 to 151   0.0°
    4 to 150   0.0°
    5 to 149   0.0°
    6 to 148   0.0°
    7 to 147   0.0°
    8 to 146   0.0°
    9 to 145   0.0°
   10 to 144   0.0°
   11 to 143   0.0°
   12 to 142   0.0°
   13 to 141   0.0°
   14 to 140   0.0°
   15 to 139   0.0°
   16 to 138   0.0°
   17 to 137   0.0°
   18 to 136   0.0°
   19 to 135   0.0°
   20 to 134   0.0°
   21 to 133   0.0°
   22 to 132   0.0°
   23 to 131   0.0°
   24 to 130   0.0°
   25 to 129   0.0°
   26 to 128   0.0°
   27 to 127   0.0°
   28 to 126   0.0°
   29 to 125   0.0°
   30 to 124   0.0°
   31 to 123   0.0°
   32 to 122   0.0°
   33 to 121   0.0°
   34 to 120   0.0°
   35 to 119   0.0°
   36 to 118   0.0°
   37 to 117   0.0°
   38 to 116   0.0°
   39 to 115   0.0°
   40 to 114   0.0°
   41 to 113   0.0°
   42 to 112   0.0°
   43 to 111   0.0°
   44 to 110   0.0°
   45 to 109   0.0°
   46 to 108   0.0°
   47 to 107   0.0°
   48 to 106   0.0°
   49 to 105   0.0°
   50 to 104   0.0°
   51 to 103   0.0°
   52 to 102   0.0°
   53 to 101   0.0°
   54 to 100   0.0°
   55 to  99   0.0°
   56 to  98   0.0°
   57 to  97   0.0°
   58 to  96   0.0°
   59 to  95   0.0°
   60 to  94   0.0°
   61 to  93   0.0°
   62 to  92   0.0°
   63 to  91   0.0°
   64 to  90   0.0°
   65 to  89   0.0°
   66 to  88   0.0°
   67 to  87   0.0°
   68 to  86   0.1°
   69 to  85   0.0°
   70 to  84   0.0°
   71 to  83   0.0°
   72 to  82   0.1°
   73 to  81   0.0°
   74 to  80   0.0°
   75 to  79   0.0°

Binding: 1520 mm, 152 stitches
  stitch at 1, 2, 3, 4, 5, 6, 7, 8, 9, 10, 11, 12, 13, 14, 15, 16, 17, 18, 19, 20, 21, 22, 23, 24, 25, 26, 27, 28, 29, 30, 31, 32, 33, 34, 35, 36, 37, 38, 39, 40, 41, 42, 43, 44, 45, 46, 47, 48, 49, 50, 51, 52, 53, 54, 55, 56, 57, 58, 59, 60, 61, 62, 63, 64, 65, 66, 67, 68, 69, 70, 71, 72, 73, 74, 75, 76, 77, 78, 79, 80, 81, 82, 83, 84, 85, 86, 87, 88, 89, 90, 91, 92, 93, 94, 95, 96, 97, 98, 99, 100, 101, 102, 103, 104, 105, 106, 107, 108, 109, 110, 111, 112, 113, 114, 115, 116, 117, 118, 119, 120, 121, 122, 123, 124, 125, 126, 127, 128, 129, 130, 131, 132, 133, 134, 135, 136, 137, 138, 139, 140, 141, 142, 143, 144, 145, 146, 147, 148, 149, 150, 151, 152
