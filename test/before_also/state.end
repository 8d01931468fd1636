
4256825587 13269 21 2 10351
