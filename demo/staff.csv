id,office,grade:number,service:since
ann,North/York,3,2019-03-01
bea,North/York,4,2021-09-13
cal,North/Leeds,3,2018-05-21
dev,North/Leeds,3,2023-01-09
eve,North/Leeds,4,2016-11-07
fay,North/Leeds,6,2008-02-18
gus,North/Leeds,7,2012-07-02
hal,North/Leeds,9,2001-06-15
ida,South/Bath,3,2024-04-08
jon,South/Bath,4,2020-10-05
kim,South/Bath,6,2014-08-26
lee,South/Kew,3,2025-02-03
max,South/Kew,4,2022-06-20
nia,South/Kew,7,2010-01-11
