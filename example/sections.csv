section,from,to,difference_m,length_km,epoch,instrument,observer
s1,BM1,Church,3.2114,1.2,2019,DL-3,Kim
s2,Church,Mill,-1.0852,0.8,2019,DL-3,Kim
s3,BM1,Mill,2.1249,1.5,2021,NA-2,Lee
s4,Mill,BM2,5.6031,2.1,2021,NA-2,
s5,Mill,Bridge,-4.4402,0.9,2020,DL-2,Lee
s6,Bridge,Quarry,7.9015,1.1,2022,DL-3,Kim
s7,Quarry,Bridge,-7.9021,1.1,2022,DL-3,Lee
s8,Quarry,Tower,12.3307,0.6,2022,DL-3,Kim
s9,BM2,Tower,10.1905,2.4,2016,DL-3,Ortiz
s10,Church,Well,-0.7730,0.3,2020,,Ortiz
