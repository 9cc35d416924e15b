span { display: contents }
input { flex: 1; width: 0; min-width: 0 }
