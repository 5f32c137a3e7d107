.waiting { opacity: .45 }
