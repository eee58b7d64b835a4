DRILL ONLY. Made-up tide heights in cm, for each hour of each day.
 1:  90 128 156 167 159 133  96  58  28  14  19  43  78 117 148 165 162 141 107  69  36  17  16  35
 2:  67 105 140 161 164 148 118  80  46  22  16  29  57  94 129 154 163 153 127  92  56  30  18  25
 3:  49  82 118 146 160 156 135 103  68  39  23  24  42  72 106 136 154 156 141 113  80  49  29  25
 4:  37  63  95 125 146 153 144 121  91  61  38  29  35  55  84 114 137 148 145 128 101  72  48  35
 5:  35  50  74 102 127 142 143 132 110  84  59  43  38  47  66  91 115 133 140 134 117  94  71  52
 6:  43  46  60  81 103 123 133 133 123 104  82  63  50  48  56  72  92 112 125 130 125 112  93  74
 7:  59  52  54  65  81 100 116 125 126 118 103  86  70  58  55  60  72  88 105 118 124 122 112  97
 8:  81  67  58  57  64  77  93 109 119 123 119 108  93  77  64  57  59  67  82  98 113 122 123 117
 9: 104  88  71  60  55  59  70  87 104 118 126 125 115  99  81  64  54  52  60  75  94 112 126 130
10: 125 111  91  71  56  48  51  64  83 105 123 133 133 122 103  80  59  46  44  53  72  95 118 134
11: 139 132 114  90  65  47  38  43  60  84 111 132 143 141 126 101  73  50  36  35  49  73 102 128
12: 145 148 136 113  83  55  35  29  39  61  92 122 144 153 146 124  94  62  37  25  30  50  80 113
13: 141 156 154 135 105  71  42  24  23  39  69 104 135 156 159 145 117  82  48  25  19  30  57  93
14: 128 153 163 154 128  93  57  29  16  23  46  81 119 149 164 160 139 105  67  34  16  17  36  70
15: 108 142 163 165 148 116  78  42  19  14  28  58  97 133 159 167 155 127  89  52  24  13  22  48
16:  85 123 153 166 160 137 101  62  31  15  18  39  74 112 145 164 163 145 112  74  40  19  16  32
17:  63 100 135 158 164 151 122  85  50  25  17  27  53  89 124 151 162 155 131  97  61  33  20  24
18:  46  78 113 142 158 156 138 107  73  43  25  24  40  68 101 132 151 155 142 117  84  54  33  26
19:  36  59  90 120 143 152 145 124  95  65  42  31  35  53  80 109 133 146 145 130 105  77  53  38
20:  36  48  70  97 122 138 142 133 114  88  64  46  40  46  63  86 110 129 137 134 120  99  76  57
21:  46  47  58  77  99 118 130 132 124 108  87  68  54  49  55  69  87 107 121 128 126 115  98  79
22:  64  55  54  62  77  95 111 122 125 120 107  91  74  62  56  59  68  84 100 114 122 123 115 102
23:  86  71  60  57  62  73  88 104 117 123 121 112  97  81  67  58  57  64  77  93 109 121 125 120
24: 109  92  75  61  54  56  66  82 100 116 126 127 119 104  85  67  54  50  56  70  89 109 125 132
25: 128 116  96  75  57  47  48  59  78 101 121 134 136 126 108  84  62  46  41  49  67  91 115 134
26: 141 136 119  95  69  48  37  40  55  80 107 131 144 144 130 106  77  52  35  32  44  68  98 126
27: 145 150 141 118  88  58  36  27  35  56  87 118 143 154 149 129  99  66  39  24  27  45  75 109
28: 139 156 156 140 110  76  44  24  21  35  64  99 132 155 161 149 122  86  52  26  17  27  52  88
29: 124 152 164 157 133  98  61  31  16  20  42  76 114 146 164 163 143 110  71  38  17  15  33  65
30: 103 138 161 166 151 121  83  46  21  13  25  54  92 129 157 167 158 131  94  56  27  13  20  44
31:  80 118 150 165 162 140 106  67  35  16  17  36  69 107 141 162 164 147 116  79  44  21  16  30
