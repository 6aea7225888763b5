begins,complete,shift,note
1998-11-01,1999-03-01,0.06,winter floods scoured the riffle
2001-10-01,2003-04-01,-0.14,a gravel bar built up below the gauge
2008-12-01,2009-02-01,0.18,the channel was dredged
2011-10-01,2014-10-01,0.02,the dredged reach filled in again
2019-04-01,2020-10-01,-0.20,a landslide upstream sent silt down
2022-11-01,2023-03-01,-0.05,floods cleared most of the silt
