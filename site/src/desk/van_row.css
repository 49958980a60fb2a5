.van-row {
  display: flex;
  align-items: center;
  gap: 0.25rem;
  margin-top: 0.4rem;
  padding: 0.3rem 0.5rem 0.3rem 0.7rem;
  border: 1px dashed #9c917c;
  border-radius: 6px;
}

span { flex: 1; margin-left: 0.4rem; color: #1d3480; font-size: 0.85rem; }
button { border-color: #d5cab1; background: #f8f3e7; }
