140 holes, mesh of 12.7 by 12.7 mm, tolerance 8.0°: 176 strands, 0 omitted

Layer 1, first front-to-back: 23 strands, 0 omitted
    3 to 117   0.0°
    5 to 115   0.0°
    7 to 113   0.0°
    9 to 111   0.0°
   11 to 109   0.0°
   13 to 107   0.0°
   15 to 105   0.0°
   17 to 103   0.0°
   19 to 101   0.0°
   21 to  99   0.0°
   23 to  97   0.0°
   25 to  95   0.0°
   27 to  93   0.0°
   29 to  91   0.0°
   31 to  89   0.0°
   33 to  87   0.0°
   35 to  85   0.0°
   37 to  83   0.0°
   39 to  81   0.0°
   41 to  79   0.0°
   43 to  77   0.0°
   45 to  75   0.0°
   47 to  73   0.0°
  skips 4, 6, 8, 10, 12, 14, 16, 18, 20, 22, 24, 26, 28, 30, 32, 34, 36, 38, 40, 42, 44, 46, 74, 76, 78, 80, 82, 84, 86, 88, 90, 92, 94, 96, 98, 100, 102, 104, 106, 108, 110, 112, 114, 116

Layer 2, first crosswise: 21 strands, 0 omitted
  140 to  50   0.0°
  139 to  51   0.0°
  138 to  52   0.0°
  137 to  53   0.0°
  136 to  54   0.0°
  135 to  55   0.0°
  134 to  56   0.0°
  133 to  57   0.0°
  132 to  58   0.0°
  131 to  59   0.0°
  130 to  60   0.0°
  129 to  61   0.0°
  128 to  62   0.0°
  127 to  63   0.0°
  126 to  64   0.0°
  125 to  65   0.0°
  124 to  66   0.0°
  123 to  67   0.0°
  122 to  68   0.0°
  121 to  69   0.0°
  120 to  70   0.0°

Layer 3, second front-to-back: 23 strands, 0 omitted
    3 to 117   0.0°
    5 to 115   0.0°
    7 to 113   0.0°
    9 to 111   0.0°
   11 to 109   0.0°
   13 to 107   0.0°
   15 to 105   0.0°
   17 to 103   0.0°
   19 to 101   0.0°
   21 to  99   0.0°
   23 to  97   0.0°
   25 to  95   0.0°
   27 to  93   0.0°
   29 to  91   0.0°
   31 to  89   0.0°
   33 to  87   0.0°
   35 to  85   0.0°
   37 to  83   0.0°
   39 to  81   0.0°
   41 to  79   0.0°
   43 to  77   0.0°
   45 to  75   0.0°
   47 to  73   0.0°
  skips 4, 6, 8, 10, 12, 14, 16, 18, 20, 22, 24, 26, 28, 30, 32, 34, 36, 38, 40, 42, 44, 46, 74, 76, 78, 80, 82, 84, 86, 88, 90, 92, 94, 96, 98, 100, 102, 104, 106, 108, 110, 112, 114, 116

Layer 4, second crosswise: 21 strands, 0 omitted
  140 to  50   0.0°
  139 to  51   0.0°
  138 to  52   0.0°
  137 to  53   0.0°
  136 to  54   0.0°
  135 to  55   0.0°
  134 to  56   0.0°
  133 to  57   0.0°
  132 to  58   0.0°
  131 to  59   0.0°
  130 to  60   0.0°
  129 to  61   0.0°
  128 to  62   0.0°
  127 to  63   0.0°
  126 to  64   0.0°
  125 to  65   0.0°
  124 to  66   0.0°
  123 to  67   0.0°
  122 to  68   0.0°
  121 to  69   0.0°
  120 to  70   0.0°

Layer 5, diagonal from the back left: 44 strands, 0 omitted
  120 to 117   0.0°
  121 to 115   0.0°
  122 to 113   0.0°
  123 to 111   0.0°
  124 to 109   0.0°
  125 to 107   0.0°
  126 to 105   0.0°
  127 to 103   0.0°
  128 to 101   0.0°
  129 to  99   0.0°
  130 to  97   0.0°
  131 to  95   0.0°
  132 to  93   0.0°
  133 to  91   0.0°
  134 to  89   0.0°
  135 to  87   0.0°
  136 to  85   0.0°
  137 to  83   0.0°
  138 to  81   0.0°
  139 to  79   0.0°
  140 to  77   0.0°
    1 to  75   0.0°
    3 to  73   0.0°
    5 to  71   0.0°
    7 to  70   0.0°
    9 to  69   0.0°
   11 to  68   0.0°
   13 to  67   0.0°
   15 to  66   0.0°
   17 to  65   0.0°
   19 to  64   0.0°
   21 to  63   0.0°
   23 to  62   0.0°
   25 to  61   0.0°
   27 to  60   0.0°
   29 to  59   0.0°
   31 to  58   0.0°
   33 to  57   0.0°
   35 to  56   0.0°
   37 to  55   0.0°
   39 to  54   0.0°
   41 to  53   0.0°
   43 to  52   0.0°
   45 to  51   0.0°
  skips 2, 4, 6, 8, 10, 12, 14, 16, 18, 20, 22, 24, 26, 28, 30, 32, 34, 36, 38, 40, 42, 44, 72, 74, 76, 78, 80, 82, 84, 86, 88, 90, 92, 94, 96, 98, 100, 102, 104, 106, 108, 110, 112, 114, 116

Layer 6, diagonal from the back right: 44 strands, 0 omitted
    3 to 140   0.0°
    5 to 139   0.0°
    7 to 138   0.0°
    9 to 137   0.0°
   11 to 136   0.0°
   13 to 135   0.0°
   15 to 134   0.0°
   17 to 133   0.0°
   19 to 132   0.0°
   21 to 131   0.0°
   23 to 130   0.0°
   25 to 129   0.0°
   27 to 128   0.0°
   29 to 127   0.0°
   31 to 126   0.0°
   33 to 125   0.0°
   35 to 124   0.0°
   37 to 123   0.0°
   39 to 122   0.0°
   41 to 121   0.0°
   43 to 120   0.0°
   45 to 119   0.0°
   47 to 117   0.0°
   49 to 115   0.0°
   50 to 113   0.0°
   51 to 111   0.0°
   52 to 109   0.0°
   53 to 107   0.0°
   54 to 105   0.0°
   55 to 103   0.0°
   56 to 101   0.0°
   57 to  99   0.0°
   58 to  97   0.0°
   59 to  95   0.0°
   60 to  93   0.0°
   61 to  91   0.0°
   62 to  89   0.0°
   63 to  87   0.0°
   64 to  85   0.0°
   65 to  83   0.0°
   66 to  81   0.0°
   67 to  79   0.0°
   68 to  77   0.0°
   69 to  75   0.0°
  skips 4, 6, 8, 10, 12, 14, 16, 18, 20, 22, 24, 26, 28, 30, 32, 34, 36, 38, 40, 42, 44, 46, 48, 76, 78, 80, 82, 84, 86, 88, 90, 92, 94, 96, 98, 100, 102, 104, 106, 108, 110, 112, 114, 116, 118
