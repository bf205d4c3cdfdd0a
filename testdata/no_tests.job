JOB1ÓªûË…¹“BmYÚÈ«íCSN1`gCGNDC+5VCCLKBD0BD1BD2ERESET`