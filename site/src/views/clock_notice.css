.alert { margin-bottom: 0.85rem }
