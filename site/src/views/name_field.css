input { width: 100% }
small { display: block }
