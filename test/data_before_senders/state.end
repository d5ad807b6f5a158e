
4204027040 21354 30 2 5355
