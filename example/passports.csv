player,passport,nationality,issued,expires
Alice Hart,UK101,UK,2021-05-04,2031-05-04
Ben Okafor,UK102,UK,2017-06-01,2027-06-01
Chen Wei,CN201,China,2022-09-12,2032-09-11
Dara Quinn,UK103,UK,2019-02-20,2029-02-20
Dara Quinn,IE301,Ireland,2023-07-01,2033-07-01
Elisa Prado,BR401,Brazil,2024-01-15,2034-01-14
Fang Yu,CN202,China,2020-11-02,2030-11-01
