92 holes, mesh of 12.7 by 15.9 mm, tolerance 8.0°: 176 strands, 0 omitted

Layer 1, first front-to-back: 23 strands, 0 omitted
    2 to  70   0.0°
    3 to  69   0.0°
    4 to  68   0.0°
    5 to  67   0.0°
    6 to  66   0.0°
    7 to  65   0.0°
    8 to  64   0.0°
    9 to  63   0.0°
   10 to  62   0.0°
   11 to  61   0.0°
   12 to  60   0.0°
   13 to  59   0.0°
   14 to  58   0.0°
   15 to  57   0.0°
   16 to  56   0.0°
   17 to  55   0.0°
   18 to  54   0.0°
   19 to  53   0.0°
   20 to  52   0.0°
   21 to  51   0.0°
   22 to  50   0.0°
   23 to  49   0.0°
   24 to  48   0.0°

Layer 2, first crosswise: 21 strands, 0 omitted
   92 to  26   0.0°
   91 to  27   0.0°
   90 to  28   0.0°
   89 to  29   0.0°
   88 to  30   0.0°
   87 to  31   0.0°
   86 to  32   0.0°
   85 to  33   0.0°
   84 to  34   0.0°
   83 to  35   0.0°
   82 to  36   0.0°
   81 to  37   0.0°
   80 to  38   0.0°
   79 to  39   0.0°
   78 to  40   0.0°
   77 to  41   0.0°
   76 to  42   0.0°
   75 to  43   0.0°
   74 to  44   0.0°
   73 to  45   0.0°
   72 to  46   0.0°

Layer 3, second front-to-back: 23 strands, 0 omitted
    2 to  70   0.0°
    3 to  69   0.0°
    4 to  68   0.0°
    5 to  67   0.0°
    6 to  66   0.0°
    7 to  65   0.0°
    8 to  64   0.0°
    9 to  63   0.0°
   10 to  62   0.0°
   11 to  61   0.0°
   12 to  60   0.0°
   13 to  59   0.0°
   14 to  58   0.0°
   15 to  57   0.0°
   16 to  56   0.0°
   17 to  55   0.0°
   18 to  54   0.0°
   19 to  53   0.0°
   20 to  52   0.0°
   21 to  51   0.0°
   22 to  50   0.0°
   23 to  49   0.0°
   24 to  48   0.0°

Layer 4, second crosswise: 21 strands, 0 omitted
   92 to  26   0.0°
   91 to  27   0.0°
   90 to  28   0.0°
   89 to  29   0.0°
   88 to  30   0.0°
   87 to  31   0.0°
   86 to  32   0.0°
   85 to  33   0.0°
   84 to  34   0.0°
   83 to  35   0.0°
   82 to  36   0.0°
   81 to  37   0.0°
   80 to  38   0.0°
   79 to  39   0.0°
   78 to  40   0.0°
   77 to  41   0.0°
   76 to  42   0.0°
   75 to  43   0.0°
   74 to  44   0.0°
   73 to  45   0.0°
   72 to  46   0.0°

Layer 5, diagonal from the back left: 44 strands, 0 omitted
   72 to  70   0.0°
   73 to  69   0.0°
   74 to  68   0.0°
   75 to  67   0.0°
   76 to  66   0.0°
   77 to  65   0.0°
   78 to  64   0.0°
   79 to  63   0.0°
   80 to  62   0.0°
   81 to  61   0.0°
   82 to  60   0.0°
   83 to  59   0.0°
   84 to  58   0.0°
   85 to  57   0.0°
   86 to  56   0.0°
   87 to  55   0.0°
   88 to  54   0.0°
   89 to  53   0.0°
   90 to  52   0.0°
   91 to  51   0.0°
   92 to  50   0.0°
    1 to  49   0.0°
    2 to  48   0.0°
    3 to  47   0.0°
    4 to  46   0.0°
    5 to  45   0.0°
    6 to  44   0.0°
    7 to  43   0.0°
    8 to  42   0.0°
    9 to  41   0.0°
   10 to  40   0.0°
   11 to  39   0.0°
   12 to  38   0.0°
   13 to  37   0.0°
   14 to  36   0.0°
   15 to  35   0.0°
   16 to  34   0.0°
   17 to  33   0.0°
   18 to  32   0.0°
   19 to  31   0.0°
   20 to  30   0.0°
   21 to  29   0.0°
   22 to  28   0.0°
   23 to  27   0.0°

Layer 6, diagonal from the back right: 44 strands, 0 omitted
    2 to  92   0.0°
    3 to  91   0.0°
    4 to  90   0.0°
    5 to  89   0.0°
    6 to  88   0.0°
    7 to  87   0.0°
    8 to  86   0.0°
    9 to  85   0.0°
   10 to  84   0.0°
   11 to  83   0.0°
   12 to  82   0.0°
   13 to  81   0.0°
   14 to  80   0.0°
   15 to  79   0.0°
   16 to  78   0.0°
   17 to  77   0.0°
   18 to  76   0.0°
   19 to  75   0.0°
   20 to  74   0.0°
   21 to  73   0.0°
   22 to  72   0.0°
   23 to  71   0.0°
   24 to  70   0.0°
   25 to  69   0.0°
   26 to  68   0.0°
   27 to  67   0.0°
   28 to  66   0.0°
   29 to  65   0.0°
   30 to  64   0.0°
   31 to  63   0.0°
   32 to  62   0.0°
   33 to  61   0.0°
   34 to  60   0.0°
   35 to  59   0.0°
   36 to  58   0.0°
   37 to  57   0.0°
   38 to  56   0.0°
   39 to  55   0.0°
   40 to  54   0.0°
   41 to  53   0.0°
   42 to  52   0.0°
   43 to  51   0.0°
   44 to  50   0.0°
   45 to  49   0.0°
