
1218521764 14413 33 2 4627
