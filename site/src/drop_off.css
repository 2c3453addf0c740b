.drop-off > details { width: 100% }
