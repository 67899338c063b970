epoch >= 2019 and instrument != 'DL-2'
