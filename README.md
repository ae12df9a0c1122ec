# Counting market data users
An HTTP service that records who may see an exchange's price feeds through which vendors, and turns those grants into each firm's monthly count of chargeable users.
