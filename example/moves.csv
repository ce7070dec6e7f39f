set,performer,x,y,counts
1,A,-16,8,
2,A,0,8,16
3,A,0,8,8
4,A,12,12,7
