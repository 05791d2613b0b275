# side, name, quantity, price
buy ann 300 10.10
sell bob 200 10.00
sell cy 100 market
buy di 150 10.05
sell eve 250 10.05
cancel ann
amend di 120
buy flo 500 market
open
orders
