# A simulated watch: 18,000 bph, gaining 35 s/day, with 1.2 ms of beat error.
# It stops for 70 ms after 18 s. The counter has 24 bits and runs at 32,768 Hz.
16700000
16706591
16713101
16719692
16726205
16732794
16739308
16745894
16752407
16758996
16765508
16772099
1395
7986
14498
21091
27600
34186
40701
47290
60392
66906
73494
80003
86597
93108
96782
99696
106208
112799
119312
125901
132414
139007
145514
152105
158617
165210
171718
178312
184819
211023
217615
224126
230716
237230
243820
250331
256921
263435
270024
276534
283127
289635
296227
302739
309329
315839
322431
328941
335531
342042
348636
355145
361738
368248
374838
381351
387940
394452
401040
407554
414145
420656
433759
440350
446860
453453
459959
466551
473059
479655
486165
492758
499266
505854
514665
521250
527762
534354
540867
547456
553968
560555
567073
573660
580172
586763
593274
599864
606374
612966
619478
626070
632579
639170
645682
652273
658784
665373
671884
678477
684988
691577
698095
704681
711192
717781
724291
730885
737394
743985
750498
757088
763599
770189
776704
783291
789800
796394
802904
809494
816007
822597
829111
835698
842210
848802
855311
861904
868413
875006
881514
888106
894615
901207
