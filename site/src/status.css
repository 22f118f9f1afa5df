#status {
  display: grid;
  align-items: center;
  min-height: 3.6rem;
  margin: 0;
  padding: 0.3rem 1rem;
  border-radius: 12px;
  background: #ffffff0d;
  color: var(--cream);
  line-height: 1.35;
  text-align: center;
}

#status.refused { background: #ff506326; box-shadow: inset 0 0 0 1px #ff506380 }
