# Ten made-up seconds on a 16 GB server. A real snapshot has many more lines, which aren't read.
snapshot 10
Node 0, zone    DMA32
  per-node stats
      workingset_refault_anon 0
      workingset_refault_file 90000
  pages free     2940
        min      1960
        managed  480000
Node 0, zone   Normal
  pages free     22050
        min      14700
        managed  3600000
pgalloc_dma32 700000
pgalloc_normal 52000000
allocstall_dma32 0
allocstall_normal 940
end
snapshot 10
Node 0, zone    DMA32
  per-node stats
      workingset_refault_anon 0
      workingset_refault_file 90614
  pages free     2903
        min      1960
        managed  480000
Node 0, zone   Normal
  pages free     21618
        min      14700
        managed  3600000
pgalloc_dma32 700937
pgalloc_normal 52000432
allocstall_dma32 0
allocstall_normal 940
end
snapshot 10
Node 0, zone    DMA32
  per-node stats
      workingset_refault_anon 0
      workingset_refault_file 90946
  pages free     2940
        min      1960
        managed  480000
Node 0, zone   Normal
  pages free     22050
        min      14700
        managed  3600000
pgalloc_dma32 700954
pgalloc_normal 52004760
allocstall_dma32 0
allocstall_normal 940
end
snapshot 10
Node 0, zone    DMA32
  per-node stats
      workingset_refault_anon 0
      workingset_refault_file 91390
  pages free     2940
        min      1960
        managed  480000
Node 0, zone   Normal
  pages free     19998
        min      14700
        managed  3600000
pgalloc_dma32 701495
pgalloc_normal 52006812
allocstall_dma32 0
allocstall_normal 940
end
snapshot 10
Node 0, zone    DMA32
  per-node stats
      workingset_refault_anon 0
      workingset_refault_file 91948
  pages free     2608
        min      1960
        managed  480000
Node 0, zone   Normal
  pages free     22050
        min      14700
        managed  3600000
pgalloc_dma32 701827
pgalloc_normal 52009975
allocstall_dma32 0
allocstall_normal 940
end
snapshot 10
Node 0, zone    DMA32
  per-node stats
      workingset_refault_anon 0
      workingset_refault_file 92215
  pages free     2940
        min      1960
        managed  480000
Node 0, zone   Normal
  pages free     21755
        min      14700
        managed  3600000
pgalloc_dma32 702106
pgalloc_normal 52010270
allocstall_dma32 0
allocstall_normal 940
end
snapshot 10
Node 0, zone    DMA32
  per-node stats
      workingset_refault_anon 0
      workingset_refault_file 92623
  pages free     2679
        min      1960
        managed  480000
Node 0, zone   Normal
  pages free     22050
        min      14700
        managed  3600000
pgalloc_dma32 702367
pgalloc_normal 52015689
allocstall_dma32 0
allocstall_normal 940
end
snapshot 10
Node 0, zone    DMA32
  per-node stats
      workingset_refault_anon 0
      workingset_refault_file 92869
  pages free     2511
        min      1960
        managed  480000
Node 0, zone   Normal
  pages free     22050
        min      14700
        managed  3600000
pgalloc_dma32 702535
pgalloc_normal 52019998
allocstall_dma32 0
allocstall_normal 940
end
snapshot 10
Node 0, zone    DMA32
  per-node stats
      workingset_refault_anon 0
      workingset_refault_file 93435
  pages free     2940
        min      1960
        managed  480000
Node 0, zone   Normal
  pages free     20282
        min      14700
        managed  3600000
pgalloc_dma32 702920
pgalloc_normal 52021766
allocstall_dma32 0
allocstall_normal 940
end
snapshot 10
Node 0, zone    DMA32
  per-node stats
      workingset_refault_anon 0
      workingset_refault_file 94068
  pages free     2940
        min      1960
        managed  480000
Node 0, zone   Normal
  pages free     19503
        min      14700
        managed  3600000
pgalloc_dma32 703815
pgalloc_normal 52022545
allocstall_dma32 0
allocstall_normal 940
end
snapshot 10
Node 0, zone    DMA32
  per-node stats
      workingset_refault_anon 0
      workingset_refault_file 94319
  pages free     2764
        min      1960
        managed  480000
Node 0, zone   Normal
  pages free     22050
        min      14700
        managed  3600000
pgalloc_dma32 703991
pgalloc_normal 52029495
allocstall_dma32 0
allocstall_normal 1008
end
