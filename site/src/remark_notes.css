.remark { margin: 0 }
